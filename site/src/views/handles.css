/* It's the handles' inner edges that point at their values. */
.handles { margin-inline: -16px }

// The icon for a kind of material.
import icons { Icon }
import ../rules/clips { Layer }

pub view KindIcon(layer: Layer) {
  name = match layer.kind {
    :footage => icons.film
    :artwork => icons.palette
    :performance => icons.drama
    :music => icons.music
    :voice => icons.mic
    :ambience => icons.audio_lines
  }

  <Icon name={name}/>
}

.letter { margin-block: 1rem; padding: 1rem; border-radius: 8px; background: #f6f1e7; color: #22262b; white-space: pre-wrap }

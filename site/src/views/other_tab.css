main { min-block-size: 100dvh; align-content: start }
button { margin-block-end: 0.75rem }

.figure, .refusal { display: grid; align-content: start }
.figure .field-error { margin-block: 0.25rem 0; color: var(--query); font-size: 0.93rem }
.figure .frozen { margin-block: 0.25rem 0; color: var(--foreground); font-size: 0.93rem; font-weight: 600 }

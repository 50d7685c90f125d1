.progress { display: grid; gap: 0.375rem; margin-block-start: auto; font-size: 0.9rem }
.progress progress { inline-size: 100% }

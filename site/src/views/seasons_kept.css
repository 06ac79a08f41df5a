.kept { width: min(44rem, 100vw - 1rem); max-width: none }
h2 { margin-bottom: 1rem; font-size: 1.5rem; outline: none }

p { color: var(--faded) }

h2 { outline: none }
.samples { display: grid; grid-template-columns: repeat(3, 1fr); gap: 20px; padding: 16px 18px 10px; text-align: center; color: var(--blue) }

.clip { overflow: hidden; outline: 3px solid transparent; outline-offset: 3px; transition: outline-color 0.15s }
.running { outline-color: #e9a93a }

.below {
  display: grid;
  align-content: center;
  gap: 6px;
  min-height: 136px;
  padding: 10px 22px 14px;
  color: var(--blue);
  border-top: 1px solid var(--rule);
}

h3 { font-size: 1.1rem; color: var(--graphite) }
h3 small { font: 0.82rem var(--font-sans); color: var(--faint) }
.wanted { color: var(--green) }

button { justify-self: center; min-width: 55%; min-height: 46px; font-size: 1.05rem; color: var(--paper); background: var(--graphite) }
button:hover { background: var(--blue) }

@media (max-width: 640px) {
  .below { min-height: 0; padding: 8px 12px }
}

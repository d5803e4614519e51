.welcome {
  display: grid;
  grid-template-columns: repeat(auto-fit, minmax(min(18rem, 100%), 1fr));
  place-content: center;
  align-items: center;
  gap: 2rem 4rem;
  max-width: 56rem;
  min-height: 100dvh;
  margin-inline: auto;
  padding: 1.5rem;
}

h1 { display: flex; align-items: center; gap: 0.5rem; color: var(--primary-text) }
.pitch { font-size: 2rem; font-weight: 600; line-height: 1.15; letter-spacing: -0.02em }
.rung { height: 0.875rem; border-radius: 4px }

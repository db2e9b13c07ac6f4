.page { max-width: 90rem; min-height: 100dvh; margin: auto; padding: 0 clamp(0.75rem, 3vw, 2rem) 4rem }

.bar {
  display: flex;
  flex-wrap: wrap;
  align-items: center;
  justify-content: space-between;
  gap: 0.5rem 1rem;
  min-height: 4.25rem;
  padding-block: 0.75rem;
  --gap: 0.25rem;
}

h1 { display: flex; align-items: center; gap: 0.5rem; margin: 0; font-size: 1.0625rem }

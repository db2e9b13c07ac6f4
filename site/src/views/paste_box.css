main { display: grid; grid-template-columns: minmax(0, 1fr); gap: 1.5rem; max-width: 56rem; margin: 3vh auto 0 }

h2 { font-size: clamp(1.6rem, 4vw, 2.4rem); line-height: 1.25; letter-spacing: -0.025em }
hgroup p { margin-top: 0.5rem; font-size: 1.0625rem }
mark { padding: 0 0.2em; border-radius: 0.2em; background: var(--ours-marker); color: inherit }

form { display: block; max-width: none; box-shadow: 0 12px 32px -20px rgb(0 0 0 / 0.3) }
form:has(textarea:focus) { border-color: var(--primary) }

textarea {
  display: block;
  width: 100%;
  height: 16rem;
  max-height: none;
  padding: 1rem;
  border: 0;
  outline: 0;
  background: none;
  box-shadow: none;
  field-sizing: fixed;
  tab-size: 4;
}

.actions { display: flex; flex-wrap: wrap; align-items: center; gap: 0.5rem; padding: 0.75rem 1rem; border-top: 1px solid var(--border) }
.actions small { display: flex; align-items: center; gap: 0.4rem; margin-right: auto }

section { --gap: 0.75rem }
.samples { display: grid; grid-template-columns: repeat(auto-fit, minmax(9.5rem, 1fr)); gap: 0.75rem }
.samples button { display: flex; flex-direction: column; align-items: start; justify-content: start; gap: 0.125rem; padding: 0.75rem 1rem; text-align: start; white-space: normal }
.samples button:hover { border-color: var(--primary) }

.stage { position: relative; display: grid; place-items: center; min-height: 0 }
.sky { position: absolute; inset: 0; width: 100%; height: 100%; touch-action: none; cursor: pointer }

.notice {
  position: relative;
  display: grid;
  gap: 0.6rem;
  width: min(25rem, 100% - 1.5rem);
  padding: 1.25rem 1.5rem;
  border: 1px solid var(--line);
  border-radius: 0.9rem;
  background: #171029e6;
  box-shadow: 0 1rem 3rem #0006;
  text-align: center;
}

small { color: var(--faded) }

@media (max-height: 480px) {
  .notice { gap: 0.25rem; padding: 0.5rem 1rem }
  h2 { font-size: 1.2rem }
}

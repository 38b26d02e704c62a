.help { width: min(50rem, 100vw - 2rem); max-width: none; background: #211815; color: var(--parchment) }

header { display: flex; align-items: center; justify-content: space-between }
h2 { margin: 0; font-size: 1.7rem; font-weight: 500 }
h3 { margin: 1.5rem 0 0; font-size: 1.3rem; font-weight: 500 }
p, figcaption { color: var(--faint); font-size: .95rem; line-height: 1.45 }
b { color: var(--parchment) }

.pictures { display: grid; grid-template-columns: repeat(3, 1fr); gap: 1.25rem }
figure { display: grid; align-content: start; gap: .6rem; margin: 0 }

@media (max-width: 40rem) {
  .pictures { grid-template-columns: 1fr }
  figure { grid-template-columns: 1fr 1fr; align-items: center; gap: 1rem }
}

nav { display: flex; align-items: center; gap: .4rem }

.medal {
  display: grid;
  place-items: center;
  flex: none;
  width: 2rem;
  height: 2rem;
  border: 1px solid #5c4a3f;
  border-radius: 1rem;
  color: var(--faint);
  font-size: .875rem;
  font-weight: 600;
  text-decoration: none;
  transition: background-color .4s, color .4s;
}

.medal:hover { border-color: var(--parchment); color: var(--parchment) }
.medal[aria-current] { box-shadow: 0 0 0 2px var(--night), 0 0 0 4px var(--cord); color: var(--parchment) }
.medal.solved { border-color: #b4552d; background: #a04622; color: #fff }
.medal.unaided { border-color: var(--bell); background: var(--bell); color: var(--night) }

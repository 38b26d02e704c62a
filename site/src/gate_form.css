form {
  container-type: inline-size;
  display: grid;
  gap: .4rem;
  padding: .6rem .75rem .75rem;
  border: 1px solid var(--line);
  border-radius: .75rem;
  background: #0004;
  scroll-margin: .5rem;
}

h3 { margin: 0; font-size: 1.05rem; font-weight: 500 }
label { display: grid; grid-template-columns: 4.6rem minmax(0, 1fr); align-items: center; gap: .4rem; margin: 0 }
select { grid-column: 2; width: 100%; min-width: 0 }

.choices { display: flex; flex-wrap: wrap; gap: .5rem; margin: .2rem 0 0 }
.choices > * { flex: auto; padding-inline: .5rem }

/* With a large font on a phone, a list needs the whole row. With `form`, this outranks layouts.css. */
@container (max-width: 12rem) {
  form label { grid-template-columns: minmax(0, 1fr) }
  select { grid-column: 1 }
}

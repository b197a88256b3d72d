form {
  display: grid;
  grid-template-columns: repeat(3, minmax(0, 1fr)) 9.5rem;
  align-items: center;
  gap: 0.4rem 1.6rem;
  max-width: none;
}

label { gap: 0; margin: 0 }
input { width: 100%; margin: 0 }
.caption { display: flex; justify-content: space-between; font-weight: 600 }
.reading { color: var(--muted-foreground); font-weight: 400; font-variant-numeric: tabular-nums }
.throw { width: 100%; height: 3rem; margin: 0; font-size: 1.1rem; font-weight: 700 }

/* A phone that's on its side has just the width for one row, and not the height for four. */
@media (max-width: 44rem) {
  form { grid-template-columns: repeat(3, minmax(0, 1fr)) 7rem; column-gap: 1rem }
  .caption { font-size: 0.85rem }
}

@media (max-width: 44rem) and (height > 32rem), (max-width: 34rem) {
  form { grid-template-columns: minmax(0, 1fr) }
  label { display: flex; align-items: center; gap: 0.7rem }
  input { min-width: 0; height: 2.2rem }
  .caption { flex: 0 0 8rem; font-size: 0.9rem }
}

.pairs {
  position: relative;
  display: grid;
  grid-template-columns: repeat(var(--points), minmax(0, 2.1rem));
  gap: .25rem;
  place-items: center;
}

h2 { position: absolute; inset: 1.25rem 1.5rem auto auto }
span { color: var(--muted-foreground); font-weight: 600 }
.row-number { grid-column: 1 }
input { width: 100%; height: auto; aspect-ratio: 1; margin: 0; cursor: pointer }
.forbidden { background-color: var(--destructive); border-color: var(--destructive) }

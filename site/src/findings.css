.suspects { display: grid; grid-template-columns: repeat(auto-fit, minmax(14rem, 1fr)); gap: 0.75rem }

.suspect {
  display: grid;
  align-content: start;
  gap: 0.4rem;
  padding: 0.9rem;
  border-radius: 10px;
  background: var(--shaded-paper);
}

h4 { display: flex; align-items: center; justify-content: space-between; margin: 0; font-size: 1rem }
.suspect p { color: var(--muted-foreground); font-size: 0.8rem }

.ruling { padding-top: 0.4rem; border-top: 1px solid #e2d7bf }
.ruling strong { display: block; color: var(--ink); font-size: 0.9rem }

.bar { display: grid; grid-template-columns: 3.8rem 1fr minmax(2.9rem, auto); align-items: center; gap: 0.4rem }
.bar strong { text-align: right }
.track { height: 0.6rem; border-radius: 1rem; background: #e2d7bf }
.fill { display: block; height: 100%; border-radius: inherit; background: var(--kind) }

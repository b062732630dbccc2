.experiments { scroll-margin: 1rem; }
header { display: flex; align-items: baseline; justify-content: space-between; }
ul { display: grid; gap: 0.5rem; margin: 0.5rem 0 0; padding: 0; }
li { display: flex; gap: 0.6rem; margin: 0; line-height: 1.3; }
li div { flex: 1; }
li.done, .count { color: #ffcb70; }
small, .rule { display: block; color: var(--muted-foreground); font-size: 0.75rem; }

.experiments .celebration {
  display: flex;
  align-items: center;
  gap: 0.6rem;
  margin-top: 0.5rem;
  padding: 0.6rem 0.75rem;
  border-radius: 10px;
  color: #1c1404;
  background: linear-gradient(110deg, #ffcb70, #fff0cf, #ffcb70);
}

.alert { display: flex; flex-wrap: wrap; align-items: center; gap: 0.5rem 0.75rem; border-radius: 0.9rem; }
p { flex: 1 1 15rem; margin: 0; }

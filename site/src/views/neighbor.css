.neighbor {
  display: flex;
  align-items: start;
  gap: 0.7rem;
  min-height: 6.1rem;
  margin: 0;
  padding: 0.65rem 0.8rem;
  border-bottom: 1px solid var(--rule);
  background: #fdf0c4;
}

svg { flex: none; width: 2.75rem; border-radius: 50%; background: #1f8a83 }
.advice { margin: 0.15rem 0 0; font-size: 0.88rem; line-height: 1.3 }

.move {
  display: flex;
  align-items: center;
  justify-content: start;
  gap: 0.5rem;
  padding: 0.4rem 0.6rem;
  border: 1px solid #2c6e3a77;
  border-radius: var(--radius);
  background: #eef5dc;
  color: var(--forest);
  line-height: 1.15;
  text-align: start;
}

.move:hover:enabled { background: #dfedbd }
.move:disabled { border-color: var(--rule); background: none; color: var(--soft-ink); opacity: 0.85 }
small { display: block; color: var(--soft-ink); font-size: 0.74rem }

.places { display: grid; gap: 0.1rem; margin: 0; padding: 0; }

li {
  display: grid;
  grid-template-columns: auto 1fr auto;
  align-items: center;
  gap: 0.65rem;
  margin: 0;
  padding: 0.25rem 0.5rem 0.25rem 0.25rem;
  border-radius: 10px;
  line-height: 1.3;
  transition: background 0.4s;
}

li[aria-current="true"] { background: #ffffff12; }
li > div { display: grid; }
small { font-size: 0.8rem; }
.thumbnail { width: 4rem; height: 4rem; border-radius: 8px; }

.advice { text-align: right; white-space: nowrap; font-variant-numeric: tabular-nums; }
.advice strong { color: var(--tone); }

@media (max-width: 36rem) {
  li { padding-block: 0.15rem; }
  .thumbnail { width: 2.6rem; height: 2.6rem; }
}

/* This is always as high, so that no lift moves anything. */
.report {
  grid-area: verdict;
  height: 4.6rem;
  margin-top: 0.5rem;
  padding: 0.3rem 0.6rem;
  overflow-y: auto;
  border-radius: 0.4rem;
  background: #f3dfb6;
  color: #3b2113;
  font-size: 0.8rem;
  line-height: 1.25;
}

b, span { display: block; }

b {
  color: #a3281e;
  font-size: 0.9rem;
  animation: appear 0.4s;
}

.sold { color: #27610f; }

@keyframes appear {
  from { opacity: 0; }
}

@media (max-width: 40rem), (max-aspect-ratio: 9 / 10) {
  .report {
    height: 3.6rem;
    margin: 0 0 0.25rem;
    padding-block: 0.2rem;
    font-size: 0.75rem;
  }
}

.book {
  flex: 1;
  min-height: 7rem;
  padding: 0 1rem 0.5rem;
  overflow-y: auto;
  border-radius: 0.6rem;
  background: var(--paper);
  color: var(--ink);
  color-scheme: light;
}

header {
  position: sticky;
  top: 0;
  display: flex;
  align-items: baseline;
  gap: 0.5rem;
  padding: 0.7rem 0 0.4rem;
  border-bottom: 3px double #c9b392;
  background: var(--paper);
}

.score { margin-inline-start: auto; font-weight: 600; font-variant-numeric: tabular-nums }
.blank { margin-top: 0.75rem; color: #75605a }

ol { margin: 0; padding: 0; list-style: none }
li { margin: 0; padding: 0.6rem 0; border-bottom: 1px solid #e2d2b6; animation: ink 0.8s }
li p { display: flex; justify-content: space-between; gap: 0.5rem; margin: 0.25rem 0 0; font-size: 0.85rem }
blockquote { margin: 0; padding: 0; border: 0; color: #27356b; font: italic 1.08rem / 1.25 var(--font-heading) }
cite { font-style: normal; font-weight: 600 }
.stars { color: #a85f12; letter-spacing: 0.05em; white-space: nowrap }
small { display: block; color: #75605a; font-size: 0.75rem }
li .left-alone { margin-top: 0.15rem; color: #75605a; font-size: 0.75rem }
.left-alone .stars { color: inherit }
b { color: #a5331f; font-weight: 600 }

@keyframes ink { from { opacity: 0 } }

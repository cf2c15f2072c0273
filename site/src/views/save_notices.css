/* The buttons go below the words where both don't fit. */
.alert { display: flex; flex-wrap: wrap; align-items: center; gap: 0.25rem 0.75rem; margin-bottom: 0.75rem; padding-block: 0.4rem; }
p { flex: 1 1 12rem; margin: 0; }
.answers { display: flex; flex-wrap: wrap; gap: 0.25rem; margin-inline-start: auto; }

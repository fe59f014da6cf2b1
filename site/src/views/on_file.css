li { flex-wrap: wrap }
.subject { flex: 1 1 10rem; overflow-wrap: anywhere }
.subject small { white-space: normal }

/* Every row's buttons take the same room, so that the amounts line up. */
.actions { display: flex; flex: none; align-items: center; justify-content: end; gap: .25rem; min-width: 13.5rem; margin-left: auto }

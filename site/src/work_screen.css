.desk { display: grid; grid-template-columns: 16rem minmax(0, 1fr); gap: 1.5rem 2rem; align-items: start }
.desk aside { min-width: 0 }
.desk details ul { padding-left: 1.1rem }
.desk > .card:focus { outline: 0 }

/* Two large tables need the whole width to stand side by side. */
.desk.large { grid-template-columns: minmax(0, 1fr) }
.desk.large aside { display: grid; grid-template-columns: repeat(auto-fit, minmax(16rem, 1fr)); gap: 1rem 2rem; align-items: start }

@media (max-width: 60rem) { .desk { grid-template-columns: minmax(0, 1fr) } }

.welcome { display: grid; justify-items: center; gap: .75rem; margin-bottom: 1rem; text-align: center }
.welcome h1 { font-size: 2.4rem }
.welcome p { max-width: 30rem; font-size: 1.05rem }
.welcome .before-and-after { justify-content: center; gap: .75rem }

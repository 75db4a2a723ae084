.welcome { display: grid; justify-items: center; gap: .75rem; margin-bottom: 2rem; text-align: center }
.welcome h1 { margin: 0; font-size: clamp(1.8rem, 6vw, 2.4rem) }
.welcome p { max-width: 33rem; margin: 0; font-size: 1.05rem }
.welcome .before-and-after { justify-content: center; gap: .75rem }

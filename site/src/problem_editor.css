.steppers { --gap: .75rem 2rem }
.stepper { --gap: .5rem }
.stepper output { min-width: 6rem; text-align: center }
.preview { align-self: start; min-width: min(20rem, 100%) }  /* room for an answer with 20 digits */

.headline { display: grid; justify-items: start }
.headline small { white-space: normal; overflow-wrap: anywhere }

/* Otherwise long notes would squeeze a setup's name. */
@media (min-width: 48rem) {
  .headline { width: max-content; max-width: 16rem }
}

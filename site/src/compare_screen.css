.pickers { display: grid; grid-template-columns: minmax(0, 1fr) auto minmax(0, 1fr); gap: .75rem; align-items: end }

/* A combobox's list is an empty last row of its label, and the gap above that would lower Swap. */
.pickers > label { row-gap: 0 }
.pickers input { margin-top: .375rem }

.times { --column-width: 14rem }
.chosen-problem { flex: 1; min-width: 0 }
.chosen-problem .name { min-width: 0; overflow-wrap: anywhere }

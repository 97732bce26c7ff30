/* The coach at home has the same type here as on its card. */
.lesson { font-size: .98rem; line-height: 1.45 }

.summary { display: grid; gap: 10px }
.summary p { margin: 0 }

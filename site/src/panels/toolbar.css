.toolbar { display: flex; flex-wrap: wrap; gap: 8px; align-items: center; margin-top: 10px }
.end { margin-left: auto }

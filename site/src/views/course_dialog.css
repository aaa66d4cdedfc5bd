.stack { --gap: 10px; }
h2, h3, p { margin: 0; }
h3 { margin-top: 8px; }
form { display: flex; flex-direction: row; align-items: end; gap: 8px; margin: 0; }
form button { align-self: end; }
label { flex: 1; min-width: 0; margin: 0; }
.count { flex: 0 0 5rem; }
input { width: 100%; min-width: 0; }
footer { display: flex; justify-content: space-between; margin-top: 10px; }

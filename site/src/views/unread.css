.alert { display: flex; flex-wrap: wrap; align-items: center; justify-content: space-between; gap: 8px 12px; }
p { margin: 0; }

.alert { display: flex; align-items: center; justify-content: space-between; gap: 14px; margin-bottom: 14px }
button { flex: none }

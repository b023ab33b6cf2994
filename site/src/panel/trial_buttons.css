.trial-buttons { display: grid; gap: 6px; outline: none; }
.pin-buttons { display: flex; flex-wrap: wrap; gap: 6px; }
.trial-buttons .pin-buttons button { flex: auto; }

.street { display: grid; grid-template-columns: minmax(0, 7fr) minmax(0, 5fr); gap: 1rem 1.5rem }
.desk { display: grid; gap: 1rem; align-content: space-between }

.thank { display: grid; grid-template-columns: auto minmax(0, 1fr); align-items: baseline; gap: 0.6rem; }
.thank label { font-size: 0.88rem; }

.remember {
  display: flex;
  flex-wrap: wrap;
  align-items: center;
  gap: 0.25rem 0.5rem;
  font-size: 0.88rem;
  font-weight: 400;
}

.remember select { width: auto; }

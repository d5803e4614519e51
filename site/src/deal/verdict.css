.track {
  display: grid;
  grid-template-columns: repeat(auto-fit, minmax(8.5rem, 1fr));
  gap: 0.75rem 0.375rem;
  padding: 0;
}

.track li { display: grid; align-content: start; margin: 0 }
.track .rung { height: 0.875rem; margin-bottom: 0.5rem; border-radius: 4px }
.track strong { font-size: 1rem }
.alert { flex: 1 1 24rem; max-width: none }

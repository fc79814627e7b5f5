.whole-day { position: relative; display: grid; gap: 0.2rem; }
header { display: flex; flex-wrap: wrap; align-items: center; justify-content: space-between; gap: 0.2rem 0.8rem; }
h2 { margin: 0; font-size: 1.05rem; }

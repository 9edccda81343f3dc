form { gap: .75rem; }
.readout { display: flex; align-items: baseline; gap: .75rem; font-size: 1.5rem; }
input { flex: 1; width: 0; height: auto; font-size: 2.5rem; font-weight: 700; line-height: 1.2; text-align: right; }
.ago { display: flex; align-items: center; gap: .5rem; }
.ago label { font-size: 1.1rem; }
.ago input { font-size: 1.7rem; text-align: center; }
.remark { min-height: 3em; margin: 0; }
.pad { display: grid; grid-template-columns: repeat(3, 1fr); gap: .4rem .5rem; }
.pad button { min-height: 3.6rem; font-size: 1.7rem; }

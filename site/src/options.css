footer { display: flex; flex-wrap: wrap; align-items: center; justify-content: center; gap: 0.5rem 1.3rem; }
label { display: flex; align-items: center; gap: 0.5rem; font-size: 0.82rem; font-weight: 400; }
input { margin: 0; }
select { width: auto; min-height: 0; height: 1.9rem; padding-block: 0; background-color: transparent; }

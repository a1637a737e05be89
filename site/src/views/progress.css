.progress { display: grid; grid-template-columns: repeat(auto-fit, minmax(min(19rem, 100%), 1fr)); align-items: center; gap: 1rem 2rem }
.progress h2 { margin-bottom: 0.4rem }
label span { display: flex; justify-content: space-between; font-weight: 400 }

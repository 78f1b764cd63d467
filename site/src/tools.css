.tools { display: grid; gap: 0.4rem; padding-block: 0.6rem }
.history { display: flex; justify-content: space-between }

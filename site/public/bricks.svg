<svg xmlns="http://www.w3.org/2000/svg" width="168" height="96">
  <path d="M0 0h56v24H0zM84 24h56v24H84zM28 72h56v24H28z" fill="#fff" opacity=".025"/>
  <path d="M112 48h56v24h-56zM28 24h56v24H28z" opacity=".08"/>
  <path d="M0 1h168M0 25h168M0 49h168M0 73h168M1 0v24M57 0v24M113 0v24M29 24v24M85 24v24M141 24v24M1 48v24M57 48v24M113 48v24M29 72v24M85 72v24M141 72v24" stroke="#000" stroke-width="2" opacity=".2"/>
</svg>

<svg xmlns="http://www.w3.org/2000/svg" width="120" height="40"><text x="10" y="25">flow</text></svg>

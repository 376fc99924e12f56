.in-table { display: inline-flex }
.in-table input { text-align: end }
.in-table input:not(:placeholder-shown) { font-weight: 700 }

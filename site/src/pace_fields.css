.own-pace { display: inline-flex }
.own-pace input { text-align: end }
.own-pace input:not(:placeholder-shown) { font-weight: 700 }

.terms { max-width: none }
.columns { --column-width: 13rem; --gap: 16px; align-items: start }
.input { white-space: nowrap }

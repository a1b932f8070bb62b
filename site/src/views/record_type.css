section { max-height: 30%; overflow-y: auto }
header { flex-wrap: nowrap }
header input { flex: 1; min-width: 0 }
p { font-size: 13px }

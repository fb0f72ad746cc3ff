.field { display: grid }
label { margin-bottom: 0.375rem }

.waiting { display: grid; gap: .6rem; margin: 0; padding: 0; list-style: none }
li { display: flex; flex-wrap: wrap; align-items: center; gap: .6rem; margin: 0 }
p { display: flex; flex: 1 1 12rem; flex-wrap: wrap; gap: 0 .75rem; margin: 0; overflow-wrap: anywhere }
b { font-weight: 600 }

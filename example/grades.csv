grade,defects
Premium,
No. 1,small gap; slight lean
No. 2,large gap; double leader
cull,crooked stem; needle cast

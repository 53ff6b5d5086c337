sheath,tube,color,name,roll,notes
F-200,blue,green,First Bank,,
F-200,blue,brown,Grain Mill,,
F-200,blue,slate,Fire Station,,
D-310,blue,blue,First Bank,,drop

closure,sheath,tube,color,name,roll,notes
P-31,F-200,blue,green,First Bank,,
P-31,F-200,blue,brown,Grain Mill,,
P-31,F-200,blue,slate,Fire Station,,
P-31,D-310,blue,blue,First Bank,,drop

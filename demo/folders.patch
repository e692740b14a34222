diff -ruN old/src/menu.txt new/src/menu.txt
--- old/src/menu.txt	2027-01-07 09:00:00.000000000 +0000
+++ new/src/menu.txt	2027-01-07 09:30:00.000000000 +0000
@@ -1,2 +1,3 @@
+espresso
 latte
 mocha

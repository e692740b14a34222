From: Ann <ann@example.com>
Subject: [PATCH] Index the orders

The comment was out of date, so it's gone.
---
 "caf\303\251.txt"    | 1 +
 README => README.txt | 0
 schema.sql           | 2 +-
 3 files changed, 2 insertions(+), 1 deletion(-)

diff --git "a/caf\303\251.txt" "b/caf\303\251.txt"
new file mode 100644
index 0000000..3e0c7f4
--- /dev/null
+++ "b/caf\303\251.txt"
@@ -0,0 +1 @@
+espresso
\ No newline at end of file
diff --git a/README b/README.txt
similarity index 100%
rename from README
rename to README.txt
diff --git a/schema.sql b/schema.sql
index 5a1b2c3..9d8e7f6 100644
--- a/schema.sql
+++ b/schema.sql
@@ -7,3 +7,3 @@ create table orders (
 );
--- orders need no index
+create index on orders (placed);
 commit;
-- 
2.39.5

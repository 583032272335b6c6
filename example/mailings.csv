mailing,subscriber,issue,charged
41,ann,41,1
41,bo,41,1
41,cleo,41,1
41,dev,41,1
42,ann,42,1
42,bo,42,1
42,dev,42,1
43,ann,43,1
43,dev,43,1

name,death,burial
Ann Bell,1850-03-04,1850-03-07
John Cole,1850-03-xx ?~,1850-03-02
Mary Dunn,1851-06,1851-05-30
Tom Eyre,1852-02-30,1852-03-02
Jane Ford,1853-21,1853-04/1853-05
Will Gray,1854-09-20~,1854-09-01

program,companion,documents
Word,~${short},doc docx docm dot dotx dotm rtf odt txt htm html
Excel,~${name},xls xlsx xlsm xlsb xltx xltm xlam ods csv
PowerPoint,~${name},ppt pptx pptm ppsx potx odp
Access,{stem}.laccdb,accdb accde
Access,{stem}.ldb,mdb mde
LibreOffice,.~lock.{name}#,*
AutoCAD,{stem}.dwl,dwg
AutoCAD,{stem}.dwl2,dwg
Vim,.{name}.swp,*
Vim,.{name}.swo,*
Emacs,.#{name},*

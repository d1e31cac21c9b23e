program,companion,documents,editor
Word,~${short},doc docx docm dot dotx dotm rtf odt txt htm html,word
Excel,~${name},xls xlsx xlsm xlsb xltx xltm xlam ods csv,excel
PowerPoint,~${name},ppt pptx pptm ppsx potx odp,excel
Access,{stem}.laccdb,accdb accde,
Access,{stem}.ldb,mdb mde,
LibreOffice,.~lock.{name}#,*,libreoffice
AutoCAD,{stem}.dwl,dwg,
AutoCAD,{stem}.dwl2,dwg,
Vim,.{name}.swp,*,
Vim,.{name}.swo,*,
Emacs,.#{name},*,

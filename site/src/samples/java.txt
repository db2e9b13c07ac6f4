2027-01-08 03:12:44.107 ERROR [http-nio-8080-exec-7] c.a.platform.ErrorLogger : POST /checkout failed
com.acme.checkout.CheckoutException: Could not place order 88213
	at com.acme.checkout.CheckoutService.placeOrder(CheckoutService.java:88)
	at java.base/jdk.internal.reflect.DirectMethodHandleAccessor.invoke(DirectMethodHandleAccessor.java:103)
	at java.base/java.lang.reflect.Method.invoke(Method.java:580)
	at org.springframework.aop.support.AopUtils.invokeJoinpointUsingReflection(AopUtils.java:351)
	at org.springframework.aop.framework.ReflectiveMethodInvocation.invokeJoinpoint(ReflectiveMethodInvocation.java:196)
	at org.springframework.aop.framework.ReflectiveMethodInvocation.proceed(ReflectiveMethodInvocation.java:163)
	at org.springframework.transaction.interceptor.TransactionInterceptor$1.proceedWithInvocation(TransactionInterceptor.java:123)
	at org.springframework.transaction.interceptor.TransactionAspectSupport.invokeWithinTransaction(TransactionAspectSupport.java:392)
	at org.springframework.transaction.interceptor.TransactionInterceptor.invoke(TransactionInterceptor.java:119)
	at org.springframework.aop.framework.ReflectiveMethodInvocation.proceed(ReflectiveMethodInvocation.java:184)
	at org.springframework.aop.framework.CglibAopProxy$DynamicAdvisedInterceptor.intercept(CglibAopProxy.java:717)
	at com.acme.checkout.CheckoutService$$SpringCGLIB$$0.placeOrder(<generated>)
	at com.acme.checkout.CheckoutController.submit(CheckoutController.java:47)
	at java.base/jdk.internal.reflect.DirectMethodHandleAccessor.invoke(DirectMethodHandleAccessor.java:103)
	at java.base/java.lang.reflect.Method.invoke(Method.java:580)
	at org.springframework.web.method.support.InvocableHandlerMethod.doInvoke(InvocableHandlerMethod.java:255)
	at org.springframework.web.method.support.InvocableHandlerMethod.invokeForRequest(InvocableHandlerMethod.java:188)
	at org.springframework.web.servlet.mvc.method.annotation.ServletInvocableHandlerMethod.invokeAndHandle(ServletInvocableHandlerMethod.java:118)
	at org.springframework.web.servlet.mvc.method.annotation.RequestMappingHandlerAdapter.invokeHandlerMethod(RequestMappingHandlerAdapter.java:926)
	at org.springframework.web.servlet.mvc.method.annotation.RequestMappingHandlerAdapter.handleInternal(RequestMappingHandlerAdapter.java:831)
	at org.springframework.web.servlet.mvc.method.AbstractHandlerMethodAdapter.handle(AbstractHandlerMethodAdapter.java:87)
	at org.springframework.web.servlet.DispatcherServlet.doDispatch(DispatcherServlet.java:1089)
	at org.springframework.web.servlet.DispatcherServlet.doService(DispatcherServlet.java:979)
	at org.springframework.web.servlet.FrameworkServlet.processRequest(FrameworkServlet.java:1014)
	at org.springframework.web.servlet.FrameworkServlet.doPost(FrameworkServlet.java:914)
	at jakarta.servlet.http.HttpServlet.service(HttpServlet.java:590)
	at org.springframework.web.servlet.FrameworkServlet.service(FrameworkServlet.java:885)
	at jakarta.servlet.http.HttpServlet.service(HttpServlet.java:658)
	at org.apache.catalina.core.ApplicationFilterChain.internalDoFilter(ApplicationFilterChain.java:205)
	at org.apache.catalina.core.ApplicationFilterChain.doFilter(ApplicationFilterChain.java:149)
	at org.apache.tomcat.websocket.server.WsFilter.doFilter(WsFilter.java:51)
	at org.apache.catalina.core.ApplicationFilterChain.internalDoFilter(ApplicationFilterChain.java:174)
	at org.apache.catalina.core.ApplicationFilterChain.doFilter(ApplicationFilterChain.java:149)
	at org.springframework.security.web.access.intercept.AuthorizationFilter.doFilter(AuthorizationFilter.java:100)
	at org.springframework.security.web.FilterChainProxy$VirtualFilterChain.doFilter(FilterChainProxy.java:374)
	at org.springframework.security.web.access.ExceptionTranslationFilter.doFilter(ExceptionTranslationFilter.java:126)
	at org.springframework.security.web.FilterChainProxy$VirtualFilterChain.doFilter(FilterChainProxy.java:374)
	at org.springframework.security.web.session.SessionManagementFilter.doFilter(SessionManagementFilter.java:131)
	at org.springframework.security.web.FilterChainProxy$VirtualFilterChain.doFilter(FilterChainProxy.java:374)
	at org.springframework.security.web.authentication.AnonymousAuthenticationFilter.doFilter(AnonymousAuthenticationFilter.java:100)
	at org.springframework.security.web.FilterChainProxy$VirtualFilterChain.doFilter(FilterChainProxy.java:374)
	at org.springframework.security.web.savedrequest.RequestCacheAwareFilter.doFilter(RequestCacheAwareFilter.java:63)
	at org.springframework.security.web.FilterChainProxy$VirtualFilterChain.doFilter(FilterChainProxy.java:374)
	at org.springframework.security.web.authentication.logout.LogoutFilter.doFilter(LogoutFilter.java:107)
	at org.springframework.security.web.FilterChainProxy$VirtualFilterChain.doFilter(FilterChainProxy.java:374)
	at org.springframework.security.web.csrf.CsrfFilter.doFilterInternal(CsrfFilter.java:117)
	at org.springframework.web.filter.OncePerRequestFilter.doFilter(OncePerRequestFilter.java:116)
	at org.springframework.security.web.FilterChainProxy$VirtualFilterChain.doFilter(FilterChainProxy.java:374)
	at org.springframework.security.web.header.HeaderWriterFilter.doFilterInternal(HeaderWriterFilter.java:75)
	at org.springframework.web.filter.OncePerRequestFilter.doFilter(OncePerRequestFilter.java:116)
	at org.springframework.security.web.FilterChainProxy$VirtualFilterChain.doFilter(FilterChainProxy.java:374)
	at org.springframework.security.web.context.SecurityContextHolderFilter.doFilter(SecurityContextHolderFilter.java:82)
	at org.springframework.security.web.FilterChainProxy$VirtualFilterChain.doFilter(FilterChainProxy.java:374)
	at org.springframework.security.web.session.DisableEncodeUrlFilter.doFilterInternal(DisableEncodeUrlFilter.java:42)
	at org.springframework.web.filter.OncePerRequestFilter.doFilter(OncePerRequestFilter.java:116)
	at org.springframework.security.web.FilterChainProxy$VirtualFilterChain.doFilter(FilterChainProxy.java:374)
	at org.springframework.security.web.FilterChainProxy.doFilterInternal(FilterChainProxy.java:233)
	at org.springframework.security.web.FilterChainProxy.doFilter(FilterChainProxy.java:191)
	at org.springframework.web.filter.DelegatingFilterProxy.invokeDelegate(DelegatingFilterProxy.java:352)
	at org.springframework.web.filter.DelegatingFilterProxy.doFilter(DelegatingFilterProxy.java:268)
	at org.apache.catalina.core.ApplicationFilterChain.internalDoFilter(ApplicationFilterChain.java:174)
	at org.apache.catalina.core.ApplicationFilterChain.doFilter(ApplicationFilterChain.java:149)
	at com.acme.platform.RequestIdFilter.doFilterInternal(RequestIdFilter.java:31)
	at org.springframework.web.filter.OncePerRequestFilter.doFilter(OncePerRequestFilter.java:116)
	at org.apache.catalina.core.ApplicationFilterChain.internalDoFilter(ApplicationFilterChain.java:174)
	at org.apache.catalina.core.ApplicationFilterChain.doFilter(ApplicationFilterChain.java:149)
	at org.springframework.web.filter.RequestContextFilter.doFilterInternal(RequestContextFilter.java:100)
	at org.springframework.web.filter.OncePerRequestFilter.doFilter(OncePerRequestFilter.java:116)
	at org.apache.catalina.core.ApplicationFilterChain.internalDoFilter(ApplicationFilterChain.java:174)
	at org.apache.catalina.core.ApplicationFilterChain.doFilter(ApplicationFilterChain.java:149)
	at org.springframework.web.filter.FormContentFilter.doFilterInternal(FormContentFilter.java:93)
	at org.springframework.web.filter.OncePerRequestFilter.doFilter(OncePerRequestFilter.java:116)
	at org.apache.catalina.core.ApplicationFilterChain.internalDoFilter(ApplicationFilterChain.java:174)
	at org.apache.catalina.core.ApplicationFilterChain.doFilter(ApplicationFilterChain.java:149)
	at org.springframework.web.filter.ServerHttpObservationFilter.doFilterInternal(ServerHttpObservationFilter.java:109)
	at org.springframework.web.filter.OncePerRequestFilter.doFilter(OncePerRequestFilter.java:116)
	at org.apache.catalina.core.ApplicationFilterChain.internalDoFilter(ApplicationFilterChain.java:174)
	at org.apache.catalina.core.ApplicationFilterChain.doFilter(ApplicationFilterChain.java:149)
	at org.springframework.web.filter.CharacterEncodingFilter.doFilterInternal(CharacterEncodingFilter.java:201)
	at org.springframework.web.filter.OncePerRequestFilter.doFilter(OncePerRequestFilter.java:116)
	at org.apache.catalina.core.ApplicationFilterChain.internalDoFilter(ApplicationFilterChain.java:174)
	at org.apache.catalina.core.ApplicationFilterChain.doFilter(ApplicationFilterChain.java:149)
	at org.apache.catalina.core.StandardWrapperValve.invoke(StandardWrapperValve.java:167)
	at org.apache.catalina.core.StandardContextValve.invoke(StandardContextValve.java:90)
	at org.apache.catalina.authenticator.AuthenticatorBase.invoke(AuthenticatorBase.java:482)
	at org.apache.catalina.core.StandardHostValve.invoke(StandardHostValve.java:115)
	at org.apache.catalina.valves.ErrorReportValve.invoke(ErrorReportValve.java:93)
	at org.apache.catalina.core.StandardEngineValve.invoke(StandardEngineValve.java:74)
	at org.apache.catalina.connector.CoyoteAdapter.service(CoyoteAdapter.java:344)
	at org.apache.coyote.http11.Http11Processor.service(Http11Processor.java:391)
	at org.apache.coyote.AbstractProcessorLight.process(AbstractProcessorLight.java:63)
	at org.apache.coyote.AbstractProtocol$ConnectionHandler.process(AbstractProtocol.java:896)
	at org.apache.tomcat.util.net.NioEndpoint$SocketProcessor.doRun(NioEndpoint.java:1744)
	at org.apache.tomcat.util.net.SocketProcessorBase.run(SocketProcessorBase.java:52)
	at org.apache.tomcat.util.threads.ThreadPoolExecutor.runWorker(ThreadPoolExecutor.java:1191)
	at org.apache.tomcat.util.threads.ThreadPoolExecutor$Worker.run(ThreadPoolExecutor.java:659)
	at org.apache.tomcat.util.threads.TaskThread$WrappingRunnable.run(TaskThread.java:63)
	at java.base/java.lang.Thread.run(Thread.java:1583)
Caused by: org.springframework.dao.DataAccessResourceFailureException: PreparedStatementCallback; SQL [select amount from prices where sku = ?]
	at org.springframework.jdbc.support.SQLStateSQLExceptionTranslator.doTranslate(SQLStateSQLExceptionTranslator.java:121)
	at org.springframework.jdbc.support.AbstractFallbackSQLExceptionTranslator.translate(AbstractFallbackSQLExceptionTranslator.java:107)
	at org.springframework.jdbc.core.JdbcTemplate.translateException(JdbcTemplate.java:1548)
	at org.springframework.jdbc.core.JdbcTemplate.execute(JdbcTemplate.java:677)
	at org.springframework.jdbc.core.JdbcTemplate.query(JdbcTemplate.java:723)
	at org.springframework.jdbc.core.JdbcTemplate.query(JdbcTemplate.java:754)
	at org.springframework.jdbc.core.JdbcTemplate.queryForObject(JdbcTemplate.java:889)
	at com.acme.pricing.PriceRepository.findCurrent(PriceRepository.java:58)
	at com.acme.pricing.BundlePricer.priceItem(BundlePricer.java:74)
	at com.acme.pricing.BundlePricer.sumParts(BundlePricer.java:112)
	at com.acme.pricing.BundlePricer.priceBundle(BundlePricer.java:96)
	at com.acme.pricing.BundlePricer.priceItem(BundlePricer.java:71)
	at com.acme.pricing.BundlePricer.sumParts(BundlePricer.java:112)
	at com.acme.pricing.BundlePricer.priceBundle(BundlePricer.java:96)
	at com.acme.pricing.BundlePricer.priceItem(BundlePricer.java:71)
	at com.acme.pricing.BundlePricer.sumParts(BundlePricer.java:112)
	at com.acme.pricing.BundlePricer.priceBundle(BundlePricer.java:96)
	at com.acme.pricing.BundlePricer.priceItem(BundlePricer.java:71)
	at com.acme.pricing.BundlePricer.sumParts(BundlePricer.java:112)
	at com.acme.pricing.BundlePricer.priceBundle(BundlePricer.java:96)
	at com.acme.pricing.BundlePricer.priceItem(BundlePricer.java:71)
	at com.acme.pricing.BundlePricer.sumParts(BundlePricer.java:112)
	at com.acme.pricing.BundlePricer.priceBundle(BundlePricer.java:96)
	at com.acme.pricing.BundlePricer.priceItem(BundlePricer.java:71)
	at com.acme.pricing.BundlePricer.sumParts(BundlePricer.java:112)
	at com.acme.pricing.BundlePricer.priceBundle(BundlePricer.java:96)
	at com.acme.pricing.BundlePricer.priceItem(BundlePricer.java:71)
	at com.acme.pricing.BundlePricer.sumParts(BundlePricer.java:112)
	at com.acme.pricing.BundlePricer.priceBundle(BundlePricer.java:96)
	at com.acme.pricing.BundlePricer.priceItem(BundlePricer.java:71)
	at com.acme.pricing.BundlePricer.sumParts(BundlePricer.java:112)
	at com.acme.pricing.BundlePricer.priceBundle(BundlePricer.java:96)
	at com.acme.pricing.BundlePricer.priceItem(BundlePricer.java:71)
	at com.acme.pricing.BundlePricer.sumParts(BundlePricer.java:112)
	at com.acme.pricing.BundlePricer.priceBundle(BundlePricer.java:96)
	at com.acme.pricing.BundlePricer.priceItem(BundlePricer.java:71)
	at com.acme.pricing.BundlePricer.sumParts(BundlePricer.java:112)
	at com.acme.pricing.BundlePricer.priceBundle(BundlePricer.java:96)
	at com.acme.pricing.BundlePricer.priceItem(BundlePricer.java:71)
	at com.acme.pricing.BundlePricer.sumParts(BundlePricer.java:112)
	at com.acme.pricing.BundlePricer.priceBundle(BundlePricer.java:96)
	at com.acme.pricing.BundlePricer.priceItem(BundlePricer.java:71)
	at com.acme.pricing.BundlePricer.sumParts(BundlePricer.java:112)
	at com.acme.pricing.BundlePricer.priceBundle(BundlePricer.java:96)
	at com.acme.pricing.BundlePricer.priceItem(BundlePricer.java:71)
	at com.acme.pricing.BundlePricer.sumParts(BundlePricer.java:112)
	at com.acme.pricing.BundlePricer.priceBundle(BundlePricer.java:96)
	at com.acme.pricing.BundlePricer.priceItem(BundlePricer.java:71)
	at com.acme.pricing.BundlePricer.sumParts(BundlePricer.java:112)
	at com.acme.pricing.BundlePricer.priceBundle(BundlePricer.java:96)
	at com.acme.pricing.BundlePricer.priceItem(BundlePricer.java:71)
	at com.acme.pricing.BundlePricer.sumParts(BundlePricer.java:112)
	at com.acme.pricing.BundlePricer.priceBundle(BundlePricer.java:96)
	at com.acme.pricing.BundlePricer.priceItem(BundlePricer.java:71)
	at com.acme.pricing.BundlePricer.sumParts(BundlePricer.java:112)
	at com.acme.pricing.BundlePricer.priceBundle(BundlePricer.java:96)
	at com.acme.pricing.BundlePricer.priceItem(BundlePricer.java:71)
	at com.acme.pricing.BundlePricer.sumParts(BundlePricer.java:112)
	at com.acme.pricing.BundlePricer.priceBundle(BundlePricer.java:96)
	at com.acme.pricing.BundlePricer.priceItem(BundlePricer.java:71)
	at com.acme.pricing.BundlePricer.sumParts(BundlePricer.java:112)
	at com.acme.pricing.BundlePricer.priceBundle(BundlePricer.java:96)
	at com.acme.pricing.BundlePricer.priceItem(BundlePricer.java:71)
	at com.acme.pricing.BundlePricer.sumParts(BundlePricer.java:112)
	at com.acme.pricing.BundlePricer.priceBundle(BundlePricer.java:96)
	at com.acme.pricing.BundlePricer.priceItem(BundlePricer.java:71)
	at com.acme.pricing.BundlePricer.sumParts(BundlePricer.java:112)
	at com.acme.pricing.BundlePricer.priceBundle(BundlePricer.java:96)
	at com.acme.pricing.BundlePricer.priceItem(BundlePricer.java:71)
	at com.acme.pricing.BundlePricer.sumParts(BundlePricer.java:112)
	at com.acme.pricing.BundlePricer.priceBundle(BundlePricer.java:96)
	at com.acme.pricing.BundlePricer.priceItem(BundlePricer.java:71)
	at com.acme.pricing.BundlePricer.sumParts(BundlePricer.java:112)
	at com.acme.pricing.BundlePricer.priceBundle(BundlePricer.java:96)
	at com.acme.pricing.BundlePricer.priceItem(BundlePricer.java:71)
	at com.acme.pricing.BundlePricer.sumParts(BundlePricer.java:112)
	at com.acme.pricing.BundlePricer.priceBundle(BundlePricer.java:96)
	at com.acme.pricing.BundlePricer.priceItem(BundlePricer.java:71)
	at com.acme.pricing.BundlePricer.sumParts(BundlePricer.java:112)
	at com.acme.pricing.BundlePricer.priceBundle(BundlePricer.java:96)
	at com.acme.pricing.BundlePricer.priceItem(BundlePricer.java:71)
	at com.acme.pricing.BundlePricer.sumParts(BundlePricer.java:112)
	at com.acme.pricing.BundlePricer.priceBundle(BundlePricer.java:96)
	at com.acme.pricing.BundlePricer.priceItem(BundlePricer.java:71)
	at com.acme.pricing.BundlePricer.sumParts(BundlePricer.java:112)
	at com.acme.pricing.BundlePricer.priceBundle(BundlePricer.java:96)
	at com.acme.pricing.BundlePricer.priceItem(BundlePricer.java:71)
	at com.acme.pricing.BundlePricer.sumParts(BundlePricer.java:112)
	at com.acme.pricing.BundlePricer.priceBundle(BundlePricer.java:96)
	at com.acme.pricing.BundlePricer.priceItem(BundlePricer.java:71)
	at com.acme.pricing.BundlePricer.sumParts(BundlePricer.java:112)
	at com.acme.pricing.BundlePricer.priceBundle(BundlePricer.java:96)
	at com.acme.pricing.BundlePricer.priceItem(BundlePricer.java:71)
	at com.acme.pricing.BundlePricer.sumParts(BundlePricer.java:112)
	at com.acme.pricing.BundlePricer.priceBundle(BundlePricer.java:96)
	at com.acme.pricing.BundlePricer.priceItem(BundlePricer.java:71)
	at com.acme.pricing.BundlePricer.sumParts(BundlePricer.java:112)
	at com.acme.pricing.BundlePricer.priceBundle(BundlePricer.java:96)
	at com.acme.pricing.BundlePricer.priceItem(BundlePricer.java:71)
	at com.acme.pricing.BundlePricer.sumParts(BundlePricer.java:112)
	at com.acme.pricing.BundlePricer.priceBundle(BundlePricer.java:96)
	at com.acme.pricing.BundlePricer.priceItem(BundlePricer.java:71)
	at com.acme.pricing.BundlePricer.sumParts(BundlePricer.java:112)
	at com.acme.pricing.BundlePricer.priceBundle(BundlePricer.java:96)
	at com.acme.pricing.BundlePricer.priceItem(BundlePricer.java:71)
	at com.acme.pricing.BundlePricer.sumParts(BundlePricer.java:112)
	at com.acme.pricing.BundlePricer.priceBundle(BundlePricer.java:96)
	at com.acme.pricing.BundlePricer.priceItem(BundlePricer.java:71)
	at com.acme.pricing.BundlePricer.sumParts(BundlePricer.java:112)
	at com.acme.pricing.BundlePricer.priceBundle(BundlePricer.java:96)
	at com.acme.pricing.BundlePricer.priceItem(BundlePricer.java:71)
	at com.acme.pricing.BundlePricer.sumParts(BundlePricer.java:112)
	at com.acme.pricing.BundlePricer.priceBundle(BundlePricer.java:96)
	at com.acme.pricing.BundlePricer.priceItem(BundlePricer.java:71)
	at com.acme.pricing.BundlePricer.sumParts(BundlePricer.java:112)
	at com.acme.pricing.BundlePricer.priceBundle(BundlePricer.java:96)
	at com.acme.pricing.BundlePricer.priceItem(BundlePricer.java:71)
	at com.acme.pricing.BundlePricer.sumParts(BundlePricer.java:112)
	at com.acme.pricing.BundlePricer.priceBundle(BundlePricer.java:96)
	at com.acme.pricing.BundlePricer.priceItem(BundlePricer.java:71)
	at com.acme.pricing.BundlePricer.sumParts(BundlePricer.java:112)
	at com.acme.pricing.BundlePricer.priceBundle(BundlePricer.java:96)
	at com.acme.pricing.BundlePricer.priceItem(BundlePricer.java:71)
	at com.acme.pricing.BundlePricer.sumParts(BundlePricer.java:112)
	at com.acme.pricing.BundlePricer.priceBundle(BundlePricer.java:96)
	at com.acme.pricing.BundlePricer.priceItem(BundlePricer.java:71)
	at com.acme.pricing.BundlePricer.sumParts(BundlePricer.java:112)
	at com.acme.pricing.BundlePricer.priceBundle(BundlePricer.java:96)
	at com.acme.pricing.BundlePricer.priceItem(BundlePricer.java:71)
	at com.acme.pricing.BundlePricer.sumParts(BundlePricer.java:112)
	at com.acme.pricing.BundlePricer.priceBundle(BundlePricer.java:96)
	at com.acme.pricing.BundlePricer.priceItem(BundlePricer.java:71)
	at com.acme.pricing.BundlePricer.sumParts(BundlePricer.java:112)
	at com.acme.pricing.BundlePricer.priceBundle(BundlePricer.java:96)
	at com.acme.pricing.BundlePricer.priceItem(BundlePricer.java:71)
	at com.acme.pricing.BundlePricer.sumParts(BundlePricer.java:112)
	at com.acme.pricing.BundlePricer.priceBundle(BundlePricer.java:96)
	at com.acme.pricing.BundlePricer.priceItem(BundlePricer.java:71)
	at com.acme.pricing.BundlePricer.sumParts(BundlePricer.java:112)
	at com.acme.pricing.BundlePricer.priceBundle(BundlePricer.java:96)
	at com.acme.pricing.BundlePricer.priceItem(BundlePricer.java:71)
	at com.acme.pricing.BundlePricer.sumParts(BundlePricer.java:112)
	at com.acme.pricing.BundlePricer.priceBundle(BundlePricer.java:96)
	at com.acme.pricing.BundlePricer.priceItem(BundlePricer.java:71)
	at com.acme.pricing.BundlePricer.sumParts(BundlePricer.java:112)
	at com.acme.pricing.BundlePricer.priceBundle(BundlePricer.java:96)
	at com.acme.pricing.BundlePricer.priceItem(BundlePricer.java:71)
	at com.acme.pricing.BundlePricer.sumParts(BundlePricer.java:112)
	at com.acme.pricing.BundlePricer.priceBundle(BundlePricer.java:96)
	at com.acme.pricing.BundlePricer.priceItem(BundlePricer.java:71)
	at com.acme.pricing.BundlePricer.sumParts(BundlePricer.java:112)
	at com.acme.pricing.BundlePricer.priceBundle(BundlePricer.java:96)
	at com.acme.pricing.BundlePricer.priceItem(BundlePricer.java:71)
	at com.acme.pricing.BundlePricer.sumParts(BundlePricer.java:112)
	at com.acme.pricing.BundlePricer.priceBundle(BundlePricer.java:96)
	at com.acme.pricing.BundlePricer.priceItem(BundlePricer.java:71)
	at com.acme.pricing.BundlePricer.sumParts(BundlePricer.java:112)
	at com.acme.pricing.BundlePricer.priceBundle(BundlePricer.java:96)
	at com.acme.pricing.BundlePricer.priceItem(BundlePricer.java:71)
	at com.acme.pricing.BundlePricer.sumParts(BundlePricer.java:112)
	at com.acme.pricing.BundlePricer.priceBundle(BundlePricer.java:96)
	at com.acme.pricing.BundlePricer.priceItem(BundlePricer.java:71)
	at com.acme.pricing.BundlePricer.sumParts(BundlePricer.java:112)
	at com.acme.pricing.BundlePricer.priceBundle(BundlePricer.java:96)
	at com.acme.pricing.BundlePricer.priceItem(BundlePricer.java:71)
	at com.acme.pricing.BundlePricer.sumParts(BundlePricer.java:112)
	at com.acme.pricing.BundlePricer.priceBundle(BundlePricer.java:96)
	at com.acme.pricing.BundlePricer.priceItem(BundlePricer.java:71)
	at com.acme.pricing.BundlePricer.sumParts(BundlePricer.java:112)
	at com.acme.pricing.BundlePricer.priceBundle(BundlePricer.java:96)
	at com.acme.pricing.BundlePricer.priceItem(BundlePricer.java:71)
	at com.acme.pricing.BundlePricer.sumParts(BundlePricer.java:112)
	at com.acme.pricing.BundlePricer.priceBundle(BundlePricer.java:96)
	at com.acme.pricing.BundlePricer.priceItem(BundlePricer.java:71)
	at com.acme.pricing.BundlePricer.sumParts(BundlePricer.java:112)
	at com.acme.pricing.BundlePricer.priceBundle(BundlePricer.java:96)
	at com.acme.pricing.BundlePricer.priceItem(BundlePricer.java:71)
	at com.acme.pricing.BundlePricer.sumParts(BundlePricer.java:112)
	at com.acme.pricing.BundlePricer.priceBundle(BundlePricer.java:96)
	at com.acme.pricing.BundlePricer.priceItem(BundlePricer.java:71)
	at com.acme.pricing.BundlePricer.sumParts(BundlePricer.java:112)
	at com.acme.pricing.BundlePricer.priceBundle(BundlePricer.java:96)
	at com.acme.pricing.BundlePricer.priceItem(BundlePricer.java:71)
	at com.acme.pricing.BundlePricer.sumParts(BundlePricer.java:112)
	at com.acme.pricing.BundlePricer.priceBundle(BundlePricer.java:96)
	at com.acme.pricing.BundlePricer.priceItem(BundlePricer.java:71)
	at com.acme.pricing.BundlePricer.sumParts(BundlePricer.java:112)
	at com.acme.pricing.BundlePricer.priceBundle(BundlePricer.java:96)
	at com.acme.pricing.BundlePricer.priceItem(BundlePricer.java:71)
	at com.acme.pricing.BundlePricer.sumParts(BundlePricer.java:112)
	at com.acme.pricing.BundlePricer.priceBundle(BundlePricer.java:96)
	at com.acme.pricing.BundlePricer.priceItem(BundlePricer.java:71)
	at com.acme.pricing.BundlePricer.sumParts(BundlePricer.java:112)
	at com.acme.pricing.BundlePricer.priceBundle(BundlePricer.java:96)
	at com.acme.pricing.BundlePricer.priceItem(BundlePricer.java:71)
	at com.acme.pricing.BundlePricer.sumParts(BundlePricer.java:112)
	at com.acme.pricing.BundlePricer.priceBundle(BundlePricer.java:96)
	at com.acme.pricing.BundlePricer.priceItem(BundlePricer.java:71)
	at com.acme.pricing.BundlePricer.sumParts(BundlePricer.java:112)
	at com.acme.pricing.BundlePricer.priceBundle(BundlePricer.java:96)
	at com.acme.pricing.BundlePricer.priceItem(BundlePricer.java:71)
	at com.acme.pricing.BundlePricer.sumParts(BundlePricer.java:112)
	at com.acme.pricing.BundlePricer.priceBundle(BundlePricer.java:96)
	at com.acme.pricing.BundlePricer.priceItem(BundlePricer.java:71)
	at com.acme.pricing.BundlePricer.sumParts(BundlePricer.java:112)
	at com.acme.pricing.BundlePricer.priceBundle(BundlePricer.java:96)
	at com.acme.pricing.BundlePricer.priceItem(BundlePricer.java:71)
	at com.acme.pricing.BundlePricer.sumParts(BundlePricer.java:112)
	at com.acme.pricing.BundlePricer.priceBundle(BundlePricer.java:96)
	at com.acme.pricing.BundlePricer.priceItem(BundlePricer.java:71)
	at com.acme.pricing.BundlePricer.sumParts(BundlePricer.java:112)
	at com.acme.pricing.BundlePricer.priceBundle(BundlePricer.java:96)
	at com.acme.pricing.BundlePricer.priceItem(BundlePricer.java:71)
	at com.acme.pricing.BundlePricer.sumParts(BundlePricer.java:112)
	at com.acme.pricing.BundlePricer.priceBundle(BundlePricer.java:96)
	at com.acme.pricing.BundlePricer.priceItem(BundlePricer.java:71)
	at com.acme.pricing.BundlePricer.sumParts(BundlePricer.java:112)
	at com.acme.pricing.BundlePricer.priceBundle(BundlePricer.java:96)
	at com.acme.pricing.BundlePricer.priceItem(BundlePricer.java:71)
	at com.acme.pricing.BundlePricer.sumParts(BundlePricer.java:112)
	at com.acme.pricing.BundlePricer.priceBundle(BundlePricer.java:96)
	at com.acme.pricing.BundlePricer.priceItem(BundlePricer.java:71)
	at com.acme.pricing.BundlePricer.sumParts(BundlePricer.java:112)
	at com.acme.pricing.BundlePricer.priceBundle(BundlePricer.java:96)
	at com.acme.pricing.BundlePricer.priceItem(BundlePricer.java:71)
	at com.acme.pricing.BundlePricer.sumParts(BundlePricer.java:112)
	at com.acme.pricing.BundlePricer.priceBundle(BundlePricer.java:96)
	at com.acme.pricing.BundlePricer.priceItem(BundlePricer.java:71)
	at com.acme.pricing.BundlePricer.sumParts(BundlePricer.java:112)
	at com.acme.pricing.BundlePricer.priceBundle(BundlePricer.java:96)
	at com.acme.pricing.BundlePricer.priceItem(BundlePricer.java:71)
	at com.acme.pricing.BundlePricer.sumParts(BundlePricer.java:112)
	at com.acme.pricing.BundlePricer.priceBundle(BundlePricer.java:96)
	at com.acme.pricing.BundlePricer.priceItem(BundlePricer.java:71)
	at com.acme.pricing.BundlePricer.sumParts(BundlePricer.java:112)
	at com.acme.pricing.BundlePricer.priceBundle(BundlePricer.java:96)
	at com.acme.pricing.BundlePricer.priceItem(BundlePricer.java:71)
	at com.acme.pricing.BundlePricer.sumParts(BundlePricer.java:112)
	at com.acme.pricing.BundlePricer.priceBundle(BundlePricer.java:96)
	at com.acme.pricing.BundlePricer.priceItem(BundlePricer.java:71)
	at com.acme.pricing.BundlePricer.sumParts(BundlePricer.java:112)
	at com.acme.pricing.BundlePricer.priceBundle(BundlePricer.java:96)
	at com.acme.pricing.BundlePricer.priceItem(BundlePricer.java:71)
	at com.acme.pricing.BundlePricer.sumParts(BundlePricer.java:112)
	at com.acme.pricing.BundlePricer.priceBundle(BundlePricer.java:96)
	at com.acme.pricing.BundlePricer.priceItem(BundlePricer.java:71)
	at com.acme.pricing.BundlePricer.sumParts(BundlePricer.java:112)
	at com.acme.pricing.BundlePricer.priceBundle(BundlePricer.java:96)
	at com.acme.pricing.BundlePricer.priceItem(BundlePricer.java:71)
	at com.acme.pricing.BundlePricer.sumParts(BundlePricer.java:112)
	at com.acme.pricing.BundlePricer.priceBundle(BundlePricer.java:96)
	at com.acme.pricing.BundlePricer.priceItem(BundlePricer.java:71)
	at com.acme.pricing.BundlePricer.sumParts(BundlePricer.java:112)
	at com.acme.pricing.BundlePricer.priceBundle(BundlePricer.java:96)
	at com.acme.pricing.BundlePricer.priceItem(BundlePricer.java:71)
	at com.acme.pricing.BundlePricer.sumParts(BundlePricer.java:112)
	at com.acme.pricing.BundlePricer.priceBundle(BundlePricer.java:96)
	at com.acme.pricing.BundlePricer.priceItem(BundlePricer.java:71)
	at com.acme.pricing.BundlePricer.sumParts(BundlePricer.java:112)
	at com.acme.pricing.BundlePricer.priceBundle(BundlePricer.java:96)
	at com.acme.pricing.BundlePricer.priceItem(BundlePricer.java:71)
	at com.acme.pricing.CartPricer.total(CartPricer.java:39)
	at com.acme.checkout.CheckoutService.placeOrder(CheckoutService.java:81)
	... 97 more
	Suppressed: org.postgresql.util.PSQLException: This connection has been closed.
		at org.postgresql.jdbc.PgConnection.checkClosed(PgConnection.java:993)
		at org.postgresql.jdbc.PgConnection.prepareStatement(PgConnection.java:1832)
		at com.zaxxer.hikari.pool.ProxyConnection.prepareStatement(ProxyConnection.java:327)
		at com.acme.checkout.CartLock.close(CartLock.java:44)
		at com.acme.checkout.CheckoutService.placeOrder(CheckoutService.java:80)
		... 97 more
Caused by: org.postgresql.util.PSQLException: An I/O error occurred while sending to the backend.
	at org.postgresql.core.v3.QueryExecutorImpl.execute(QueryExecutorImpl.java:395)
	at org.postgresql.jdbc.PgStatement.executeInternal(PgStatement.java:498)
	at org.postgresql.jdbc.PgStatement.execute(PgStatement.java:415)
	at org.postgresql.jdbc.PgPreparedStatement.executeWithFlags(PgPreparedStatement.java:190)
	at org.postgresql.jdbc.PgPreparedStatement.executeQuery(PgPreparedStatement.java:134)
	at com.zaxxer.hikari.pool.ProxyPreparedStatement.executeQuery(ProxyPreparedStatement.java:52)
	at org.springframework.jdbc.core.JdbcTemplate$1.doInPreparedStatement(JdbcTemplate.java:732)
	at org.springframework.jdbc.core.JdbcTemplate.execute(JdbcTemplate.java:658)
	... 356 more
Caused by: java.net.SocketTimeoutException: Read timed out
	at java.base/sun.nio.ch.NioSocketImpl.timedRead(NioSocketImpl.java:278)
	at java.base/sun.nio.ch.NioSocketImpl.implRead(NioSocketImpl.java:304)
	at java.base/sun.nio.ch.NioSocketImpl.read(NioSocketImpl.java:346)
	at java.base/java.net.Socket$SocketInputStream.read(Socket.java:1099)
	at java.base/sun.security.ssl.SSLSocketInputRecord.read(SSLSocketInputRecord.java:489)
	at java.base/sun.security.ssl.SSLSocketInputRecord.readHeader(SSLSocketInputRecord.java:483)
	at java.base/sun.security.ssl.SSLSocketImpl.readApplicationRecord(SSLSocketImpl.java:1461)
	at java.base/sun.security.ssl.SSLSocketImpl$AppInputStream.read(SSLSocketImpl.java:1066)
	at org.postgresql.core.VisibleBufferedInputStream.readMore(VisibleBufferedInputStream.java:161)
	at org.postgresql.core.VisibleBufferedInputStream.ensureBytes(VisibleBufferedInputStream.java:128)
	at org.postgresql.core.VisibleBufferedInputStream.read(VisibleBufferedInputStream.java:73)
	at org.postgresql.core.PGStream.receiveChar(PGStream.java:465)
	at org.postgresql.core.v3.QueryExecutorImpl.processResults(QueryExecutorImpl.java:2155)
	at org.postgresql.core.v3.QueryExecutorImpl.execute(QueryExecutorImpl.java:368)
	... 363 more
